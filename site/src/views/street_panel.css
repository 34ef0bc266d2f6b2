.streets { display: grid; gap: 8px; padding: 10px 14px 12px; outline: none }
header { display: flex; align-items: center; justify-content: space-between; gap: 10px }
h2 { white-space: nowrap }
p { margin: 0; font-size: 13px; line-height: 1.35 }
.version { margin-bottom: -8px; color: var(--text) }
.name { margin: 0; font-size: 17px }
.name small, .hint { color: var(--dim); font-size: 12px; font-weight: 400 }
.finder { margin-inline: auto -10px; width: 124px; height: 28px; min-height: 0; font-size: 13px }
.situation, .as-recorded { color: var(--tone) }

.chips { display: flex; flex-wrap: wrap; gap: 5px }

.chips button {
  padding: 3px 8px;
  border: 1px solid color-mix(in srgb, var(--tone) 55%, transparent);
  border-radius: 12px;
  color: var(--tone);
  font-size: 12px;
}

.chips .status-red { border-style: dashed }
.chips button:hover { background: color-mix(in srgb, var(--tone) 18%, transparent) }

.answers { display: grid; gap: 6px; margin: 0; padding: 0; list-style: none }

.answers li {
  display: grid;
  grid-template-columns: 1fr auto;
  align-items: center;
  gap: 10px;
  margin: 0;
  padding-top: 6px;
  border-top: 1px solid var(--line);
}

.answers p { color: var(--soft-text); font-size: 12px }
.answers b { color: var(--crew) }
