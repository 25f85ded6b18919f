<style>
body { font: 15px/1.45 system-ui, sans-serif; color: #1c2530; margin: 0 }
nav { display: flex; gap: 1.5em; align-items: center; padding: .6em 1.5em; background: #1c2530 }
nav a { color: #fff; text-decoration: none }
nav form { margin: 0 0 0 auto }
main { max-width: 70em; margin: 0 auto; padding: 0 1.5em 3em }
a { color: #0b5cad }
form { display: flex; flex-wrap: wrap; gap: .5em 1em; align-items: end; margin: 1em 0 }
.moves { display: flex; flex-wrap: wrap; gap: .2em 1.5em }
td form { display: inline-flex; margin: 0 }
label { display: grid; font-size: .9em }
input, select, button { font: inherit; padding: .2em .5em }
table { border-collapse: collapse; font-variant-numeric: tabular-nums }
th, td { padding: .25em 1.5em .25em .4em; text-align: left; border-bottom: 1px solid #dde2e8 }
thead th { position: sticky; top: 0; background: #eef1f5 }
tr.trigger { background: #fff1c2; font-weight: 600 }
tr[id] { scroll-margin-top: 40vh }
tr:target { outline: 2px solid #0b5cad }
dl { display: grid; grid-template-columns: max-content auto; gap: .2em 1.5em }
dt { color: #566372 }
dd { margin: 0 }
output { font-family: monospace; overflow-wrap: anywhere }
</style>
