#radio { display: flex; flex-wrap: wrap; align-items: center; gap: 8px 12px; min-height: 62px; padding: 6px 12px }
[role="status"] { flex: 1 1 14rem }
p { margin: 0; font-size: 0.9rem; line-height: 1.35 }
#advice { color: var(--ink) }
.trouble { color: var(--bad); font-weight: 700 }
.row { flex-wrap: nowrap; margin-left: auto; --gap: 6px }
.primary { min-width: 10.5rem }

.speaker { display: grid; place-items: center; width: 34px; height: 34px; border-radius: 50%; background: var(--yellow); color: #101c27 }
.jam .speaker { background: var(--bad); color: var(--paper) }
.jam b { color: var(--bad) }
.finished .speaker { background: var(--good); color: var(--paper) }
.finished b { color: var(--good) }

/* On a small phone, the words need the room. */
@media (width < 520px) and (height < 780px) {
  .speaker { display: none }
}
