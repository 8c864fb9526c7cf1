<style>
.forecast { fill: none }
.no-growth { fill: #5b87ad; opacity: .11 }
</style>
