.help { width: 52rem; max-width: calc(100vw - 1.5rem); font-size: 0.9rem }
header { display: flex; align-items: center; justify-content: space-between }
.columns { --column-width: 17rem }
h3 { margin: 0.9rem 0 0.3rem; font-size: 1rem }
h3:first-child { margin-top: 0 }
ul { margin: 0; padding-left: 1.1rem }
