.woods { position: relative; container-type: inline-size }
#air, #plans, #forest { position: absolute; inset: 0 }
#forest { touch-action: pan-y pinch-zoom }
.aimed { cursor: pointer }
.held { cursor: grabbing }
