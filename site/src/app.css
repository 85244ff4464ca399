/* The pond is as large as the window's height allows, and the panels stand beside it. */
main {
  display: grid;
  grid-template: "header header" 44px "stage beside" auto / minmax(0, max(480px, (100dvh - 84px) * 1.2)) 372px;
  place-content: center;
  gap: 8px 16px;
  min-height: 100dvh;
  padding: 12px 16px 20px;
  background: var(--night);
  color: var(--cream);
}

header { grid-area: header; display: flex; align-items: center; gap: 4px }
h1 { margin: 0 auto 0 0; font-size: 1.5rem; white-space: nowrap }
.stage { grid-area: stage; position: relative; container-type: inline-size; align-self: start }
.beside { grid-area: beside; display: flex; flex-direction: column; gap: 10px }

@media (max-width: 900px) {
  main { display: flex; flex-direction: column; justify-content: start; gap: 8px; padding: 8px }
  h1 { font-size: 1rem; line-height: 1.1; white-space: normal }
  header button { flex: none }
  .stage { align-self: center; width: min(100%, (100dvh - 16px) * 1.2) }
  .beside { display: contents }
  header, .above { order: -1 }
}
