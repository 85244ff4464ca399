main { padding: 16px; background: var(--night); color: var(--cream) }
.stage { width: min(100%, (100dvh - 90px) * 1.2) }
