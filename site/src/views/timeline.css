.timeline { position: relative; padding: 17px 0 }
.track { position: relative; height: 32px; background: var(--raised); border-radius: 3px }
.timeline:has(:focus-visible) .track { outline: 2px solid var(--ring); outline-offset: 2px }
.hour { position: absolute; top: 100%; translate: -50% 2px; color: var(--dim); font-size: 11px }

.to-come {
  position: absolute;
  inset: -3px 0;
  background: #0e151f70;
  border-left: 3px solid var(--text);
  margin-left: -1.5px;
}

svg { display: block; width: 100%; height: 100%; scale: 1 -1 }
polygon { fill: color-mix(in srgb, var(--tone) 80%, var(--raised)) }
.caption { position: absolute; bottom: 100%; color: var(--dim); font-size: 11px }
.lost { position: absolute; inset-block: -15px 0; border-left: 1px dashed var(--text) }
.lost b { position: absolute; top: -2px; left: 5px; font-size: 11px; white-space: nowrap }

.call-mark {
  position: absolute;
  bottom: -4px;
  width: 12px;
  height: 12px;
  translate: -50%;
  border: 2px solid var(--wall);
  border-radius: 50%;
  background: var(--crew);
}

/* A thumb with no width makes the slider's positions match the drawing's. */
input {
  position: absolute;
  inset: 0;
  width: 100%;
  height: 100%;
  margin: 0;
  padding: 0;
  opacity: 0;
  appearance: none;
  cursor: ew-resize;
}

input::-webkit-slider-thumb { appearance: none; width: 1px; height: 66px; border: 0 }
input::-moz-range-thumb { width: 1px; height: 66px; border: 0 }

@media (width < 540px) {
  .hour:nth-child(odd) { visibility: hidden }
}
