a { font: 600 1.125rem/1.3 var(--font-heading); overflow-wrap: anywhere }
.badge { max-width: 12rem; white-space: normal; overflow-wrap: anywhere }
