.target { display: flex; gap: 0.6rem; align-items: center }
.target input { width: 4.5rem }

.squares { display: flex; flex-wrap: wrap; gap: 0.25rem; min-width: 10rem }
.square { display: inline-block; box-sizing: border-box; width: 1.5em; height: 1.5em; border-radius: 0.3em }
.good { background: var(--balanced) }
.waiting { border: 2px solid var(--balanced); background: var(--wash) }
.heavy { background: repeating-linear-gradient(45deg, #d99a1c 0 3px, var(--changed-wash) 3px 6px) }
.recount { border: 2px solid var(--faulty); background: radial-gradient(var(--faulty) 30%, transparent 35%) }
.missing { border: 2px dashed var(--faulty) }

.legend { --gap: 0.5rem 1.4rem; font-size: 0.8rem }
.legend span { display: flex; gap: 0.4rem; align-items: center }
