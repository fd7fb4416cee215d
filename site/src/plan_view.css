.plan { border-radius: 18px; touch-action: none; user-select: none; cursor: grab }
.carrying { cursor: grabbing }
