@import "stet/look";

@palette { color: #c93a28; gray: warm }

#fridge {
  display: block;
  touch-action: none;
  height: calc(100dvh - 16px);
  aspect-ratio: 940 / 1080;
}
