.speech-lane { position: relative; }
.heard { fill: var(--new-speech); }
.repeated { fill: var(--old-speech); }
s { opacity: 0.65; }

.label { position: absolute; inset-block: 0; container-type: inline-size; overflow: hidden; color: #141b31; font-size: 0.75rem; line-height: 1.2; }
.label > * { display: block; margin: 0.2rem 0.2rem 0 0.4rem; }
.label b { overflow: hidden; text-overflow: ellipsis; }
.label p { display: -webkit-box; -webkit-box-orient: vertical; -webkit-line-clamp: 2; overflow: hidden; overflow-wrap: anywhere; }
@container (width < 4rem) {
  .label p { display: none; }
}
@container (width < 2.3rem) {
  .label b { display: none; }
}
