h3 { margin-block: 0.8rem 0.5rem }
.reopened { display: grid; gap: 0.5rem; padding: 0 }
li { display: flex; gap: 0.7rem; align-items: center; line-height: 1.3 }
