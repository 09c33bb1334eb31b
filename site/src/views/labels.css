/* A cqw is a hundredth of the forest's width. */
.names, .perch-label { font-weight: 600; line-height: 1; white-space: nowrap }

.names { position: relative; font-size: 1.33cqw; color: #f3eedb }
.names span { position: absolute; top: -1.47cqw; translate: -50% -50% }
.names span:is(:first-child, :last-child) { color: #f7d483 }

.perch-label {
  position: absolute;
  display: flex;
  gap: 0.3em;
  padding: 0.35em 0.7em;
  translate: -50%;
  border-radius: 0.85em;
  background: rgb(251 247 236 / 0.94);
  color: #3a2c18;
  font-size: 1.17cqw;
}
.faint { opacity: 0.6 }
