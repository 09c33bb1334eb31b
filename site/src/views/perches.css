.trees { display: grid; grid-template-columns: repeat(auto-fit, minmax(104px, 1fr)); gap: 8px; margin-top: 10px }
.tree { display: flex; flex-direction: column; gap: 3px; padding: 8px; border: 1px solid var(--rule); border-radius: 10px }
.tree.hung { border-color: var(--sound); background: #fff }
h3 { font-size: 1rem; line-height: 1 }
ul { list-style: none; margin: 0 0 4px; padding: 0; display: grid; gap: 1px; font-size: 0.75rem }
li { display: flex; justify-content: space-between; margin: 0; padding: 0 4px; background: linear-gradient(#ebe3cb 0 0) no-repeat }
li.now { font-weight: 700; background-image: linear-gradient(#f3cf7c 0 0) }
input { width: 100%; min-width: 0 }
button { margin-top: auto }
.yield { text-align: center }
