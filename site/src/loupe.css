figure { margin: 0 }

/* In a short window, the loupe is cropped so that the controls below it stay in view. */
canvas {
  display: block;
  width: 100%;
  max-height: max(6.5rem, 100dvh - 31.5rem);
  object-fit: cover;
  border-radius: 0.7rem;
  background: #120e0c;
  box-shadow: 0 0 0 2px #7a5c32;
}

figcaption { margin-top: 0.45rem; font-size: 0.78rem; text-align: center }
