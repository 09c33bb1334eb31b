.woods { position: relative; container-type: inline-size }
#air, #plans, #forest { position: absolute; inset: 0; touch-action: none }
.aimed { cursor: pointer }
.held { cursor: grabbing }
