.banner {
  position: absolute;
  inset: 50% -2% auto;
  translate: 0 -50%;
  rotate: -2deg;
  padding: 2.5cqw 4cqw;
  border-block: 1cqw solid;
  border-image: repeating-linear-gradient(-45deg, var(--yellow) 0 14px, var(--peat) 14px 28px) 9;
  background: var(--peat);
  box-shadow: 0 1cqw 3cqw #0007;
  animation: raise .45s 1.3s ease-out backwards;
}

.cleared { background: var(--cream); color: var(--peat); animation-delay: .6s }
h2 { font: 700 5.5cqw/1.2 var(--font-heading); text-align: center }
.parade { display: flex; justify-content: center; animation: pass 1.6s .6s ease-out backwards }

/* The stripe behind the vehicles is their tow line. */
.parade span { flex: 0 1 13cqw; min-width: 0; padding: 0 .5cqw; background: linear-gradient(#221b14 0 0) 0 74% / 100% 3px no-repeat }
.parade span:first-child { background-position-x: 100%; background-size: 50% 3px }
.parade span:last-child { background-size: 50% 3px }

@keyframes raise { from { opacity: 0; scale: 1.2 } }
@keyframes pass { from { translate: -80cqw 0 } }
