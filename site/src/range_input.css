input { touch-action: manipulation }

/* In Chromium, the slider's inner parts would take a finger for themselves, and forbid a pinch. */
input::-webkit-slider-container { pointer-events: none }

/* A mouse still needs the thumb, or taking hold of it by its edge would make it jump. */
.under-mouse::-webkit-slider-thumb { pointer-events: auto }
