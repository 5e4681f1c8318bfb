.diorama { position: relative; display: block; width: 100%; user-select: none }
.scenery { pointer-events: none }
.in-the-way :global(.tree:not(.pruned)) { opacity: 0.55 }
