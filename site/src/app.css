main {
  display: grid;
  grid-template: "header river side" minmax(0, 1fr) "header footer side" auto / 1fr minmax(0, 640px) 1fr;
  gap: 0 20px;
  height: 100dvh;
  padding: 0 20px 16px;
  overflow: clip;
}

.river { grid-area: river }
header { grid-area: header; position: relative }
footer { grid-area: footer; position: relative }
