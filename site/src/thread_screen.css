.chosen { display: grid; grid-template-columns: minmax(0, 1fr) auto; align-items: start; gap: 0.5rem }
textarea { scroll-margin-bottom: 8rem }
