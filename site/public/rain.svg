<svg xmlns="http://www.w3.org/2000/svg" width="180" height="180">
  <path stroke="#fff" stroke-opacity="0.6" stroke-linecap="round" d="M21 13l-1 12M12 72l-1 12M31 109l-1 12M15 141l-1 12M55 4l-1 12M76 66l-1 12M69 119l-1 12M54 146l-1 12M129 21l-1 12M119 57l-1 12M107 120l-1 12M102 147l-1 12M154 4l-1 12M157 74l-1 12M158 100l-1 12M151 148l-1 12"/>
</svg>
