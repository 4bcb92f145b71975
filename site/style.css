@import "stet/look";
@palette { color: #0d7f8c; gray: warm }

:root { --radius: 12px; --font-heading: "Iowan Old Style", Palatino, Georgia, serif; }
html, body { height: 100%; overflow: hidden; background: #f0dcb4; }
canvas { position: fixed; inset: 0; width: 100%; height: 100%; touch-action: none; outline-offset: -3px; }

.panel {
  position: fixed;
  padding: 0.75rem 1rem;
  border-radius: 16px;
  background: rgb(255 252 245 / 0.93);
  box-shadow: 0 4px 18px rgb(50 35 20 / 0.22);
}

.no-gpu { top: 45%; left: 50%; translate: -50% -50%; }
.zoom { position: fixed; right: 0.5rem; bottom: 0.5rem; }
