<style>
  text { font: 12px sans-serif; fill: #26303b; }
  polyline { fill: none; }
  .title { font-size: 20px; font-weight: bold; }
  .heading { font-size: 15px; font-weight: bold; }
  .note { fill: #5b6673; }
  .small { font-size: 10px; }
  .strong { font-weight: bold; }
  .middle { text-anchor: middle; }
  .end { text-anchor: end; }
  .halo { paint-order: stroke; stroke: #fff; stroke-width: 2.5; stroke-linejoin: round; }
  .paper { fill: #fff; }
  .plate { fill: #d5dae0; stroke: #8c96a1; stroke-width: 0.6; }
  .limit { stroke: #5b6673; stroke-width: 0.6; stroke-dasharray: 4 3; }
  .bead { stroke: #7a4a1d; stroke-width: 0.6; stroke-linejoin: round; }
  .size0 { fill: #fff3cf; }
  .size1 { fill: #fee09b; }
  .size2 { fill: #fdc46c; }
  .size3 { fill: #f9a04a; }
  .size4 { fill: #ec7a33; }
  .changed { fill: none; stroke: #b0124d; stroke-width: 2; stroke-linejoin: round; }
  .change { fill: #b0124d; font-weight: bold; }
  .grid { stroke: #e6e9ed; }
  .frame { fill: none; stroke: #c3cad2; }
  .gap { stroke: #26303b; stroke-width: 1.6; }
  .left { stroke: #1f77b4; stroke-width: 1.6; }
  .right { stroke: #d9730d; stroke-width: 1.6; }
  .left-key { fill: #1f77b4; }
  .right-key { fill: #d9730d; }
  .lane { stroke: #4a6075; stroke-width: 0.5; }
  .tint0 { fill: #9fc5e8; }
  .tint1 { fill: #dcebf7; }
  .tint2 { fill: #c9c3e6; }
  .tint3 { fill: #c4e6d9; }
  .breakpoint { stroke: #b0124d; stroke-width: 2; }
</style>
