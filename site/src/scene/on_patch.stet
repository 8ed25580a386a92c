// Lays a label or a button over the picture of the bog.
import ../rules/ground { Spot }
import ./layout

// Puts its child's top left corner on the middle of a patch, from where the child's own style moves
// it. That's done by percentages, so that it scales with the picture.
pub view OnPatch(spot: Spot, children: view()) {
  center = layout.center(spot)

  <div
    class="on-patch"
    style.left="{100.0 * F64(center.x) / F64(layout.width)}%"
    style.top="{100.0 * F64(center.y) / F64(layout.height)}%"
  >
    children()
  </div>
}
