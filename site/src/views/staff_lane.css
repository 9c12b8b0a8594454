.staff-lane { align-items: center; }

p {
  display: flex;
  align-items: baseline;
  gap: 0.5rem;
  margin: 0;
  padding-right: 0.6rem;
  font-size: 0.85rem;
  overflow: hidden;
  white-space: nowrap;
}

p > * { overflow: hidden; text-overflow: ellipsis; }
.lane { overflow: hidden; }

.on-duty {
  border-radius: 3px;
  border-left: 2px solid var(--room);
  background: color-mix(in srgb, var(--room) 20%, var(--card));
}

.whereabouts { flex: none; max-width: 60%; font-size: 0.75rem; color: var(--muted-foreground); }
