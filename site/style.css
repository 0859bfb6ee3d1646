@import "stet/look";

@palette { color: #f2a93b; gray: warm }

:root { --font-size: 14px; --radius: 10px; }

html, body { margin: 0; height: 100%; overflow: hidden; background: #120b10; }
main { position: fixed; inset: 0; }
canvas { position: absolute; inset: 0; width: 100%; height: 100%; touch-action: none; outline-offset: -2px; }

.no-gpu { position: absolute; inset: 40% 1rem auto; text-align: center; }

.dye-rose { --dye: #ff3573; }
.dye-gold { --dye: #ffc827; }
.dye-blue { --dye: #21a2ff; }

.drop { display: inline-block; flex: none; width: 0.95em; height: 0.95em; border-radius: 0 50% 50% 50%; rotate: 45deg; background: radial-gradient(circle at 35% 60%, #fff9, #fff0 35%), var(--dye); box-shadow: 0 0 8px -1px var(--dye); }

.panel { position: absolute; color: var(--foreground); background: #140d14d9; border: 1px solid #ffffff1c; border-radius: 14px; }

.toolbar { bottom: 10px; left: 50%; translate: -50%; display: flex; align-items: center; gap: 6px; padding: 5px; white-space: nowrap; }
.dyes { display: flex; gap: 2px; }
.dyes [aria-pressed="true"] { background: #ffffff24; }
.refill { display: flex; align-items: center; gap: 6px; padding: 0 8px; }
