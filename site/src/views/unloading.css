.offer { color: var(--foreground); font-weight: 600 }
.shifting { color: var(--red) }

.work-list > .in-the-way {
  border-color: color-mix(in srgb, var(--red) 45%, transparent);
  background: color-mix(in srgb, var(--red) 7%, transparent);
}
