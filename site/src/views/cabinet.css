.honours { display: grid; gap: 0.4rem; padding: 0 }
li { display: flex; gap: 0.7rem; align-items: center; line-height: 1.3 }
