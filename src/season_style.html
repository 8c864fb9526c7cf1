<style>
.forecast { fill: none }
</style>
