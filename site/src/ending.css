.ending { display: grid; grid-template-columns: minmax(0, 1fr); gap: 18px; max-width: 820px; margin: 16px auto }
.books { --background: var(--peat) }
hgroup, .best { text-align: center }
hgroup .eyebrow { font-size: .9rem }
h2 { font: 700 clamp(2rem, 7vw, 3.4rem)/1.2 var(--font-heading); outline: none }
.lever { width: auto; justify-self: center }

.survivors {
  display: grid;
  grid-template-columns: repeat(6, minmax(0, 1fr));
  padding: 36px 8px 0;
  border-radius: 14px;
  background: linear-gradient(#523a26 0 0) bottom / 100% 48px no-repeat, linear-gradient(#6b4a86, #f9b27a 70%);
  list-style: none;
}

li { position: relative; display: grid; grid-template-rows: auto 26px 22px; margin: 0; font-size: clamp(.7rem, 2vw, .9rem); font-weight: 700; line-height: 28px; text-align: center }
li div { padding: 0 8%; overflow: clip }
li span { display: block; translate: 0 4% }
li i { position: absolute; inset: -26px 0 auto }
li small { line-height: 1; color: var(--green) }
.lost span { translate: 0 45%; rotate: -14deg; filter: grayscale(.7) }
.lost small { color: var(--red) }

/* The table's own margins are negative, and would reach past the edge of a small screen. */
@media (max-width: 860px) {
  .books { margin-inline: 0 }
}
