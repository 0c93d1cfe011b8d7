form { display: flex; flex-direction: row; gap: 0.4rem }
input { width: 5.75rem; font-variant-numeric: tabular-nums }
.refusal { flex-basis: 100%; color: #ffb4a1; scroll-margin-top: 6rem }
