.woods { position: relative }
#plans, #forest { position: absolute; inset: 0; touch-action: none }
.aimed { cursor: pointer }
.held { cursor: grabbing }
