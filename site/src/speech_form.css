textarea { width: 100%; font: 1.125rem/1.4 var(--font-heading) }
.word-count { display: block; text-align: end }

/* Once a copy has been sent, the server's refusal says the same, until the draft is changed. */
form:has(:global(.field-error)) #copied { display: none }
