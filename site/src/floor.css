textarea { width: 100%; font: 1.125rem/1.4 var(--font-heading) }
.word-count { display: block; text-align: end }

.choices { display: flex; flex-wrap: wrap; gap: 0.5rem }
.choices .primary { flex: 1 }
