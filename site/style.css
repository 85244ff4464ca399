@import "stet/look";

@palette { color: #8fcf3c }

:root {
  --radius: 12px;
  --font-heading: ui-rounded, "Arial Rounded MT Bold", "Trebuchet MS", system-ui, sans-serif;
  --night: #10281f;
  --panel: #1a3a2e;
  --panel-line: #31594a;
  --cream: #fbf5df;
  --faded: #aecbbb;
  --sun: #ffd45e;
}

body { display: flex; flex-direction: column; min-height: 100dvh; background: var(--night); color: var(--cream) }

/* The sides differ in lightness and in markings too, for people who can't tell these hues apart. */
.side-green { --skin: #b2e65a; --shade: #7db638; --outline: #2b5216; --ink: #c2f070 }
.side-orange { --skin: #f8843a; --shade: #d2561c; --outline: #5e2208; --ink: #ffab70 }

.panel { padding: 12px; border-radius: 16px; background: var(--panel) }

dialog, .toast { border-color: var(--panel-line); background: var(--panel); color: var(--cream) }

/* A dialog's padding would grow with large text, and leave a phone no room for the words. */
@media (width < 20em) { dialog { --spacing: 4px } }

/* In high contrast, Stet's look gives a pressed button the system's colors, and the browser no
   longer replaces any of ours there. So a color that could reach one is only set outside that mode. */
@media (forced-colors: none) {
  header button, dialog button:not(.primary), select { background-color: #2a5041 }
  header button:hover, dialog button:not(.primary):hover { background-color: #376452 }
}
