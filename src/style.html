<style>
  @page { size: landscape; margin: 10mm; }
  * { print-color-adjust: exact; -webkit-print-color-adjust: exact; }
  body { font: 13px/1.35 system-ui, sans-serif; color: #1c2128; background: #fff; margin: 1.5em; }
  @media print { body { margin: 0; font-size: 9pt; } }
  h1 { font-size: 1.7em; margin: 0 0 .5em; }
  h2 { font-size: 1.2em; margin: 1em 0 .4em; }
  table { border-collapse: collapse; width: 100%; table-layout: fixed; }
  tr, section { break-inside: avoid; }
  th, td { border: 1px solid #b9c0c8; padding: .25em 0; text-align: center; }
  tbody, tfoot { border-top: 2px solid #1c2128; }

  .chart { min-width: 70em; }
  .name { width: 11em; padding: .25em .5em; text-align: left; overflow-wrap: anywhere; }
  .total { width: 4em; padding-right: .4em; text-align: right; }
  .crew > * { font-weight: 700; padding-block: .5em; border-bottom: 1px solid #1c2128; }
  .worker th { font-weight: 400; padding-left: 1.2em; }
  .weekend { background: #e4e7eb; }
  .changeover { background: #1c2128; color: #fff; }
  .key span { display: inline-block; min-width: 1.8em; border: 1px solid #b9c0c8; text-align: center; }
  .key { display: flex; flex-wrap: wrap; gap: .4em 1.5em; list-style: none; padding: 0; }

  .month td { height: 4.6em; padding: .3em .5em; text-align: left; vertical-align: top; }
  .month div { font-size: 1.15em; }

  .shift0 { background: #ffe9a3; }
  .shift1 { background: #b5dcf7; }
  .shift2 { background: #c5e8b7; }
  .shift3 { background: #f9cfdf; }
  .shift4 { background: #ddd0f5; }
  .night { background: #34427a; color: #fff; }
  .bridge { background: #fff1e3; color: #9a3f00; box-shadow: inset 0 0 0 2px #d9680f; }
  .shut { background: #d3d7dc; }
  .away { background: #e3f3f0; color: #0f5c52; }
  .elsewhere { color: #68717c; font-size: .75em; overflow: hidden; white-space: nowrap; }
  .gap { background: #b3261e; color: #fff; font-weight: 700; }
</style>
