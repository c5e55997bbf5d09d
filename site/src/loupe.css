figure { margin: 0 }
canvas { display: block; width: 100%; border-radius: 0.7rem; background: #120e0c; box-shadow: 0 0 0 2px #7a5c32 }
figcaption { margin-top: 0.45rem; font-size: 0.78rem; text-align: center }
