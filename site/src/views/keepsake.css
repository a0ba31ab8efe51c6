.keepsake { grid-area: keepsake; gap: 0.5rem }

.pair { display: flex; flex-wrap: wrap; gap: 0.5rem }
.pair button { flex: 1 1 auto }

p { color: var(--soft-ink) }
[role="status"]:empty { position: absolute }
textarea { width: 100%; margin-top: 0.4rem; font-size: 0.8rem; word-break: break-all }
