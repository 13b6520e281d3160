@import "stet/look";

@palette { color: #f0b067; gray: warm }

main { max-width: 56rem; margin: auto; padding: 1rem; }

.glass canvas { display: block; width: 100%; aspect-ratio: 92 / 69; border-radius: 14px; }
