@import "stet/look";

@palette { color: #f2a93b; gray: warm }

:root { --font-size: 14px; --radius: 10px; }

html, body { margin: 0; height: 100%; overflow: hidden; background: #120b10; }
main { position: fixed; inset: 0; }
canvas { position: absolute; inset: 0; width: 100%; height: 100%; touch-action: none; outline-offset: -2px; }

.no-gpu { position: absolute; inset: 40% 1rem auto; text-align: center; }
