<svg xmlns="http://www.w3.org/2000/svg" viewBox="0 0 1000 640">
<g fill="none" stroke-linecap="round" stroke-linejoin="round">
<path stroke="#26332c" stroke-width="5" d="M100,100 C106.28,97.67 112.57,95.34 118.85,93.01 C122.63,97.69 126.41,102.38 130.2,107.06 C143.76,102.26 157.32,97.46 170.88,92.66 C174.67,97.36 178.47,102.06 182.27,106.75 C196.05,102.53 209.83,98.3 223.6,94.08 C223.11,96.58 213.56,104.55 216.52,102.31 C219.47,100.07 224.39,96.21 227.92,93.86 C222.87,97.79 217.82,101.72 212.77,105.65 C217.74,101.84 222.71,98.02 227.68,94.2 C218.29,102.15 215.3,114.27 213.6,125.87 C222.06,128.52 230.52,131.17 238.98,133.82 C240.52,152.27 230.52,183 259.84,179.74 C289.17,176.48 286.88,204.82 294.67,223.07"/>
</g>
</svg>