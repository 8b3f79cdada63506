<svg xmlns="http://www.w3.org/2000/svg" width="180" height="180">
  <path stroke="#a9bfd0" stroke-width="5.5" stroke-linecap="round" d="M21 13h0.1M12 72h0.1M31 109h0.1M15 141h0.1M55 4h0.1M76 66h0.1M69 119h0.1M54 146h0.1M129 21h0.1M119 57h0.1M107 120h0.1M102 147h0.1M154 4h0.1M157 74h0.1M158 100h0.1M151 148h0.1"/>
  <path stroke="#fff" stroke-width="4" stroke-linecap="round" d="M21 13h0.1M12 72h0.1M31 109h0.1M15 141h0.1M55 4h0.1M76 66h0.1M69 119h0.1M54 146h0.1M129 21h0.1M119 57h0.1M107 120h0.1M102 147h0.1M154 4h0.1M157 74h0.1M158 100h0.1M151 148h0.1"/>
</svg>
