@import "stet/look";
@palette { color: #6cc7e0 }

/* A span is the world's unit. This is the size that stage.camera_for gives it. */
:root { --span: min(100vw / 132, 100dvh / 116); --radius: 10px; --spacing: 3.5px; }

html, body { height: 100%; margin: 0; overflow: hidden; background: #101c26; }
main { color: #f3f7fa; user-select: none; -webkit-user-select: none; }
canvas { position: fixed; inset: 0; width: 100%; height: 100%; touch-action: none; cursor: crosshair; }

.masthead {
  position: fixed;
  inset: 0 0 auto;
  display: flex;
  flex-wrap: wrap;
  justify-content: space-between;
  gap: 0.75rem 2rem;
  padding: clamp(0.4rem, 1.6vh, 1.25rem) 1.5rem 2rem;
  background: linear-gradient(#0a142466, transparent);
  text-shadow: 0 1px 6px #0a142499;
  pointer-events: none;
}
h1 { margin: 0; font: 400 clamp(1.1rem, 3.2vh, 2rem) / 1.15 Georgia, serif; }
.masthead p { margin: 0; color: #e2eaf2; }
.notice { position: fixed; inset: 45% 0 auto; text-align: center; }

.toolbar {
  position: fixed;
  inset: auto 0.5rem clamp(0.2rem, 0.9vh, 0.75rem);
  display: flex;
  flex-wrap: wrap;
  align-items: center;
  justify-content: center;
  gap: 0.25rem;
  width: fit-content;
  margin: auto;
  padding: 0.2rem;
  border: 1px solid #ffffff1c;
  border-radius: 14px;
  background: #0b151bdd;
}
.toolbar [aria-pressed="true"] { color: #0b151b; background: #bfe6f2; }
.fog { display: flex; align-items: center; gap: 0.5rem; padding-inline: 0.6rem; }
.fog input { width: 5.5rem; }
.toasts { --toasts-inset: auto 1rem 6rem auto; }
