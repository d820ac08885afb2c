ul { display: flex; flex-wrap: wrap; gap: 6px; margin: 0; padding: 0; list-style: none; }
ul:empty { display: none; }
li { margin: 0; }
li button { font-variant-numeric: tabular-nums; }
li .muted { font-weight: 400; }
.by-page button {
  flex-wrap: wrap;
  justify-content: start;
  row-gap: 0;
  height: auto;
  padding-block: 4px;
  white-space: normal;
  text-align: start;
}
details ul { margin-top: 8px; }
.own-peak { display: flex; flex-flow: row wrap; align-items: center; gap: 8px; max-width: none; }
.own-peak .input { width: 9rem; }
.own-peak button { align-self: auto; }
.miss { font-size: 0.9rem; }
