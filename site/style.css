@import "stet/look";
@palette { color: #0d7f8c; gray: warm }

:root { --radius: 12px; --font-heading: "Iowan Old Style", Palatino, Georgia, serif; }
html, body { height: 100%; overflow: hidden; background: #f0dcb4; }
canvas { position: fixed; inset: 0; width: 100%; height: 100%; touch-action: none; outline-offset: -3px; }

.panel {
  position: fixed;
  padding: 0.75rem 1rem;
  border-radius: 16px;
  background: rgb(255 252 245 / 0.93);
  box-shadow: 0 4px 18px rgb(50 35 20 / 0.22);
}

.no-gpu { top: 45%; left: 50%; translate: -50% -50%; }
.zoom { position: fixed; right: 0.5rem; bottom: 0.5rem; }

.tray { bottom: 1rem; left: 50%; translate: -50%; display: flex; gap: 0.15rem; padding: 0.35rem; }
.tray button { display: grid; justify-items: center; gap: 0; width: 4.1rem; padding: 0.2rem 0; border-radius: 12px; font-size: 0.85rem; line-height: 1.2; }
.tray button[aria-pressed="true"] { background: var(--primary); color: var(--primary-foreground); }
.tray small { color: inherit; font-size: 0.7rem; opacity: 0.8; }
.tray .picture { display: grid; place-items: center; height: 40px; }
.tray svg { width: 0.62em; height: 0.62em; stroke-width: 1.5; }
