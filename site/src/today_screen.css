.today { display: grid; grid-template-columns: 24rem minmax(0, 1fr); gap: 1rem; align-items: start }
.today > .stack { gap: 1rem }

@media (width < 60rem) {
  .today { grid-template-columns: minmax(0, 1fr) }
  .today > :has(.seat-picker) { order: -1 }
}
