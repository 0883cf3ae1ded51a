@import "stet/look";

@palette { color: #17665f; gray: warm }

/* The map keeps these colors in dark mode too, as a paper one would. */
:root {
  --grass: #e9dfae;
  --brush: #c2c78e;
  --timber: #8fb083;
  --water: #9ccbdc;
}
