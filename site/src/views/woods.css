.woods { position: relative; container-type: inline-size }
#air, #plans { position: absolute; inset: 0 }
