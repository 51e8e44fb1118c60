textarea { width: 100%; font: 1.125rem/1.4 var(--font-heading) }
.word-count { display: block; text-align: end }
