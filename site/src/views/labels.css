/* A cqw is a hundredth of the forest's width. The words shrink with it, but only so far. */
.names, .perch-label, .wind-label { font-weight: 600; line-height: 1; white-space: nowrap }

.names { position: relative; font-size: max(11px, 1.33cqw); color: #f3eedb }
.names span { position: absolute; top: -1.47cqw; translate: -50% -50% }
.names span:is(:first-child, :last-child) { color: #f7d483 }

.perch-label, .wind-label {
  position: absolute;
  display: flex;
  gap: 0.3em;
  padding: 0.35em 0.7em;
  translate: -50%;
  border-radius: 0.85em;
  background: rgb(251 247 236 / 0.94);
  color: #3a2c18;
  font-size: max(10px, 1.17cqw);
}
.faint { opacity: 0.6 }

/* Each is over the middle of its half, and above the highest perch. */
.wind-label { top: 1cqw; left: 27cqw; align-items: center; font-size: max(11px, 1.33cqw) }
.wind-label.home { left: 73cqw }
.wind-label :global(svg) { width: 1em; height: 1em; stroke-width: 3 }

/* The closest trees are 11cqw apart, which is now too little for a perch's label on one line. */
@container (max-width: 860px) {
  .perch-label {
    flex-direction: column;
    align-items: center;
    gap: 1px;
    width: min(10.6cqw, 5em);
    padding: 2px 0;
    border-radius: 5px;
    font-weight: 500;
  }
  .perch-label i { display: none }
}

/* The soil gets deeper, to hold the names in two rows, clear of the lowest perches' labels. */
@container (max-width: 620px) {
  .names { height: 24px; margin-top: -1px }
  .names span { top: 3px }
  .names span:nth-child(even) { top: 15px }
  .names span:first-child { translate: max(-50%, 2px - 4cqw) -50% }
  .names span:last-child { translate: min(-50%, 4cqw - 2px - 100%) -50% }
}
