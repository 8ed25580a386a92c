// The sign that goes up over the bog when a job ends.
import ../art/sprites { Portrait }
import ../rules/season { Season }

pub view Banner(shown: Season) {
  if shown.stage == :cleared and shown.last_pull is some(report) {
    <div class="banner cleared">
      <div class="parade">
        for at in report.before.outermost_first().reversed() {
          <span><Portrait kind={report.before.vehicles[at].kind}/></span>
        }
      </div>
      <h2>{cheer(shown.account.pulls)}</h2>
    </div>
  } else if shown.stage == :abandoned {
    <div class="banner"><h2>"The bog wins."</h2></div>
  }
}

table cheer(pulls: Int) -> Str {
  1    => "Out in one!"
  2    => "Out, and home for tea!"
  3    => "Never in doubt!"
  else => "All part of the plan!"
}
