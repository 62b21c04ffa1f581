<style>
  @page board { size: 448mm 320mm; margin: 0; }
  svg:root { page: board; }
</style>
