section { display: grid; gap: 10px; margin-block: auto; text-align: center }
section .stars { font-size: 2.8rem; line-height: 1 }
h3 { margin: 0; font-size: 1.7rem }
p { margin: 0 0 8px; color: var(--muted-foreground) }

.stars { color: #ffffff26; letter-spacing: 0.08em }
.earned { color: #ffc92e; text-shadow: 0 0 0.5em #ff9d4288 }
