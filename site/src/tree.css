.tree { display: block; width: 100%; height: 100%; }

.branch, .marriage path {
  fill: none;
  stroke-width: 2;
  stroke-linecap: round;
}
.branch { stroke: var(--twig); }
.branch.on-route { stroke: var(--leaf); stroke-width: 4; }

.marriage { stroke: var(--twig); stroke-width: 2; }
.marriage.on-route { stroke: var(--rose); }
.marriage.on-route path { stroke-width: 4; }
.marriage circle { fill: var(--paper); }
.marriage circle.open { fill: none; }

.person { color: var(--muted-foreground); }
.frame { fill: var(--card); stroke: var(--twig); stroke-width: 1.5; }
.person.on-route { color: var(--foreground); }
.person.on-route .frame { stroke: var(--leaf); stroke-width: 2; }
.person.ancestor .frame { fill: var(--gold-soft); stroke: var(--gold); stroke-width: 3; }
.person.route-end { color: var(--on-leaf); }
.person.route-end .frame { fill: var(--leaf); }
.person.marked .frame { stroke: var(--ask); stroke-width: 3; }
.person:hover .frame { stroke-width: 4; }
.person:has(:focus-visible) .frame { stroke: var(--foreground); stroke-width: 5; }

.person button {
  display: grid;
  place-content: center;
  gap: 0;
  width: 100%;
  height: 100%;
  padding: 2px 12px;
  border: 0;
  outline: none;
  background: none;
  color: inherit;
  font: 17px/1.12 var(--font-heading);
  text-align: center;
  white-space: normal;
  cursor: pointer;
}
.person strong { overflow: hidden; text-overflow: ellipsis; white-space: nowrap; }
.term { display: -webkit-box; -webkit-box-orient: vertical; -webkit-line-clamp: 3; overflow: hidden; }
strong + .term { font-size: 14px; -webkit-line-clamp: 2; }

.ribbon, .mark { pointer-events: none; text-anchor: middle; font-weight: 600; }
.ribbon rect { fill: var(--gold); }
.ribbon text { fill: #2b1d00; font-size: 10.5px; }
.mark circle { fill: var(--ask); }
.mark text { fill: var(--card); font-size: 14px; }

@media (prefers-reduced-motion: no-preference) {
  .person, .branch, .marriage { animation: appear 0.5s; }
  .person { transition: transform 0.4s; }
  path, .marriage circle { transition: d 0.4s, cx 0.4s, cy 0.4s; }
}

@keyframes appear { from { opacity: 0; } }
