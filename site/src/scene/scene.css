.scene {
  position: relative;
  container-type: inline-size;
  overflow: clip;
  border-radius: 14px 14px 0 0;
  scroll-margin-top: 110px;
  user-select: none;
}

.scene > svg { display: block; width: 100% }

.morning { --sky-high: #9fd0dc; --sky-low: #fdeec3; --sun: #fff6d6; --hills: #6f9a62; --water: #3f7d7c }
.noon { --sky-high: #5fb0e6; --sky-low: #d3efff; --sun: #fffbe0; --hills: #5b9557; --water: #2f7792 }
.mist { --sky-high: #bcc6c6; --sky-low: #e9ece4; --sun: #fff; --hills: #9caea0; --water: #64837e }
.rain { --sky-high: #3e4a5a; --sky-low: #8896a0; --hills: #3d5648; --water: #2b4650 }
.dusk { --sky-high: #45306b; --sky-low: #f58f62; --sun: #ffd98a; --hills: #39294a; --water: #2b2a52 }
