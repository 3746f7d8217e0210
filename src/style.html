<style>
  body { font: 16px/1.5 system-ui, sans-serif; color: #1f2933; max-width: 76rem; margin: 0 auto; padding: 0 1rem 3rem; }
  header { display: flex; justify-content: space-between; align-items: center; padding: .8rem 0; border-bottom: 1px solid #d9e2ec; }
  header a { font-weight: 600; color: inherit; text-decoration: none; }
  h1 { overflow-wrap: anywhere; }
  a { color: #0b5cad; }
  button, input, select, textarea { font: inherit; }
  button { padding: .25rem .9rem; cursor: pointer; }
  label { display: block; margin: .4rem 0; }
  table { border-collapse: collapse; font-variant-numeric: tabular-nums; margin: .6rem 0; }
  th, td { padding: .15rem .6rem; text-align: right; border-bottom: 1px solid #e4e7eb; }
  th:first-child, td:first-child { text-align: left; }
  .columns { display: flex; flex-wrap: wrap; gap: 0 3rem; align-items: flex-start; }
  .columns > * { flex: 1 1 24rem; min-width: 0; }
  .figures { display: flex; flex-wrap: wrap; gap: 0 2rem; align-items: flex-start; }
  textarea { width: 100%; box-sizing: border-box; font: 14px/1.3 ui-monospace, monospace; }
  .setup label { display: flex; justify-content: space-between; gap: 1rem; margin: 0 0 .4rem; }
  .setup input { width: 50%; }
  .setup select { width: 50%; box-sizing: content-box; padding: 1px 3px; }
  .trace { max-height: 28rem; overflow: auto; margin-top: .6rem; border: 1px solid #d9e2ec; font-size: 13px; }
  .trace table { width: 100%; margin: 0; }
  .trace th, .trace td { padding: .1rem .35rem; }
  .trace th { position: sticky; top: 0; background: #f0f4f8; }
  .backlog { background: #fff3c4; }
  .grid { overflow-x: auto; }
  .grid th { text-align: left; white-space: nowrap; }
  .grid td { padding: 0; border: 1px solid #d9e2ec; text-align: left; vertical-align: bottom; white-space: nowrap; }
  .grid a { display: block; padding: .3rem .6rem; font-size: 14px; text-decoration: none; }
  .grid a:hover { text-decoration: underline; }
  .grid b { color: #05400a; }
  .meets { background: #e3f9e5; }
  .grid .best { border: 3px solid #207227; }
  .charts { display: grid; grid-template-columns: repeat(auto-fit, minmax(18rem, 1fr)); gap: 1rem; margin: 1rem 0; }
  figure { margin: 0; }
  figcaption { font-weight: 600; }
  svg path { fill: none; stroke-width: 1.5; opacity: .85; }
  svg .axes { stroke: #9aa5b1; stroke-width: 1; }
  svg text { font-size: 12px; fill: #52606d; }
  .swatch { width: .8em; height: .8em; }
  .problem { color: #ab091e; font-weight: 600; }
</style>
