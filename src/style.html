<style>
  text { font: 12px sans-serif; fill: #26303b; }
  polyline { fill: none; }
  .title { font-size: 20px; font-weight: bold; }
  .heading { font-size: 15px; font-weight: bold; }
  .note { fill: #5b6673; }
  .small { font-size: 10px; }
  .strong { font-weight: bold; }
  .middle { text-anchor: middle; }
  .end { text-anchor: end; }
  .halo { paint-order: stroke; stroke: #fff; stroke-width: 2.5; stroke-linejoin: round; }
  .paper { fill: #fff; }
  .plate { fill: #d5dae0; stroke: #8c96a1; stroke-width: 0.6; }
  .limit { stroke: #5b6673; stroke-width: 0.6; stroke-dasharray: 4 3; }
  .bead { stroke: #7a4a1d; stroke-width: 0.6; stroke-linejoin: round; }
  .size0 { fill: #fff3cf; }
  .size1 { fill: #fee09b; }
  .size2 { fill: #fdc46c; }
  .size3 { fill: #f9a04a; }
  .size4 { fill: #ec7a33; }
  .changed { fill: none; stroke: #b0124d; stroke-width: 2; stroke-linejoin: round; }
  .change { fill: #b0124d; font-weight: bold; }
</style>
