.trial { border-color: var(--your-version) }
.clean, .saved { color: var(--good) }
.cost { color: var(--red) }
.call-count { margin: 0 0 -2px; font-size: 13px }

.calls {
  max-height: max(84px, 14vh);
  margin: 0;
  padding: 0;
  list-style: none;
  overflow-y: auto;
  scrollbar-width: thin;
  border-block: 1px solid var(--line);
}

/* A wall display has room for Monday's eleven calls. Half of a twelfth shows that there are more. */
@media (height >= 900px) {
  .calls { max-height: max(11.5 * 24px, 14vh) }
}

.calls li { display: grid; grid-template-columns: 1fr auto; margin: 0 }
.calls li:hover { background: var(--raised) }
.call { display: block; text-align: start; font-size: 13px }
.remove { display: grid; place-items: center; width: 24px; height: 24px }
time, small, .remove { color: var(--dim) }
b { color: var(--crew) }
