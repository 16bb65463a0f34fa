ul { display: grid; gap: 0.5rem; margin: 1rem 0; padding-left: 1.1rem }
li { margin: 0 }
b { color: var(--lamp); font-weight: 600 }

dl { display: grid; grid-template-columns: repeat(auto-fit, minmax(11rem, 1fr)); gap: 0.4rem 2rem }
dl div, dd { display: flex; align-items: center; justify-content: space-between; gap: 0.3rem }
dd { margin: 0 }

@media (pointer: coarse) {
  dl { display: none }
}
