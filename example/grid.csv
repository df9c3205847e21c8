ra,dec,probability
196.5,-24.5,0.01
197.5,-24.5,0.08
198.5,-24.5,0.06
196.5,-23.5,0.15
197.5,-23.5,0.38
198.5,-23.5,0.13
196.5,-22.5,0.07
197.5,-22.5,0.10
198.5,-22.5,0.02
