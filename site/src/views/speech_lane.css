.speech-lane { position: relative; }
.heard { fill: var(--new-speech); }
.repeated { fill: var(--old-speech); }
s { opacity: 0.65; }

.label { position: absolute; inset-block: 0; container-type: inline-size; overflow: hidden; color: #141b31; font-size: 0.75rem; line-height: 1.2; }
.label > * { display: block; margin: 0.2rem 0.2rem 0 0.4rem; }
@container (width < 4rem) {
  .label p { display: none; }
}
@container (width < 2.6rem) {
  .label b { display: none; }
}
