.king {
  fill: var(--background);
  stroke: var(--amber-off);
  stroke-width: 1.4;
  stroke-linecap: round;
  stroke-linejoin: round;
}

.king * { vector-effect: non-scaling-stroke }

[data-part] { stroke: #443316; transition: stroke 0.8s }
[data-part].lit { stroke: var(--amber-soft) }

/* A small picture leaves out the fine lines, by setting --trim to none. */
.trim, .cloak { display: var(--trim, inline); stroke-width: 1 }
.trim { fill: none }
