.diorama { position: relative; display: block; width: 100%; user-select: none }
.scenery { pointer-events: none }
