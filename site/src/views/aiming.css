canvas { position: absolute; inset: 0; touch-action: pan-y pinch-zoom }
.aimed { cursor: pointer }
.held { cursor: grabbing }
